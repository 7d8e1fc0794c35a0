// The buttons that choose which way a vote goes.
import ../../share/tally { Direction }

// `subject` says whose vote it is, for a screen reader.
pub view DirectionButtons(
  subject: Str,
  chosen: Direction?,
  may_undo: Bool,
  is_saving: Bool,
  undo: Str = "Clear",
  on.choose: Direction?,
) {
  <div class="row tight directions" class.saving={is_saving}>
    <div class="segmented" role="group" aria-label={subject}>
      for direction in Direction.all {
        <button
          aria-label="{subject}: {direction.label}"
          aria-pressed={chosen == direction}
          on.click={on.choose(direction)}
        >
          {direction.label}
        </button>
      }
    </div>
    <button
      class="ghost"
      aria-label="{subject}: {undo}"
      disabled={not may_undo}
      on.click={on.choose(none)}
    >
      {undo}
    </button>
  </div>
}
