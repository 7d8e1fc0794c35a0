// The form in which a grower, or the secretary on their behalf, ranks the neighbors who may vote
// for them.
import calls
import editing { Draft }
import icons { Icon }
import router
import extra/sortable { Sortable }
import widgets/dialog
import widgets/toasts
import ../../share/choices { max_choices }
import ../../src/growers { Grower }
import ../../src/proxies
import ./grower_picker { GrowerPicker, Neighbor }

// The form drops its presses until it's answered, so its other buttons are disabled meanwhile.
live is_filing = not Server.proxies.file.pending.is_empty()

pub view RequestEditor(
  meeting_id: Text,
  grower_id: Text,
  saved: List<Text>,
  register: List<Grower>,
) {
  var draft = Draft.of(saved)
  var search = ""
  live chosen: List<Text> = @draft.value() else []
  live others = register.filter(it => it.id != grower_id and not @chosen.has(it.id))
  live has_room = @chosen.size < max_choices

  // Choices are private, so they aren't kept on the device as a draft.
  task guard_choices {
    run while @chosen != saved

    await router.ask_before_leaving("These choices haven't been filed. Leave anyway?")
  }

  <form
    edits={edit @draft}
    key={grower_id}
    on.submit={
      if @has_room and not @search.is_blank() {
        fail calls.invalid("Pick “{@search}” from the list, or clear the field.")
      }

      await Server.proxies.file(meeting_id, grower_id, form)
      toasts.show("The request is filed.", kind: :success)
    }
  >
    if not @chosen.is_empty() {
      <Ranking ids={@chosen} register={register} on.rank={@draft.set(value)}/>
    }
    if @has_room {
      <GrowerPicker
        label="Add a neighbor"
        offered={@others}
        search={edit @search}
        on.pick={@draft.set(@chosen + [value])}
      />
    }
    if not saved.is_empty() and @chosen != saved {
      <p class="alert warning">"A changed request goes to the back of the queue."</p>
    }
    <footer>
      if not saved.is_empty() {
        <WithdrawButton meeting_id={meeting_id} grower_id={grower_id} saved={saved}/>
      }
      <button class="primary">"File the request"</button>
    </footer>
  </form>
}

view Ranking(ids: List<Text>, register: List<Grower>, on.rank: List<Text>) {
  live ranked = ids.filter_map(id => register.first_where(grower => grower.id == id))

  <Sortable
    class="ranking"
    items={@ranked}
    id={grower => grower.id}
    name={grower => grower.details.name}
    label="Choices, in order of preference"
    on.move={
      var moved = copy ids
      value.apply(edit moved, id => id)
      on.rank(moved)
    }
  >
    view row(grower) {
      <Neighbor grower={grower}/>
      <button
        type="button"
        class="ghost icon small"
        aria-label="Remove {grower.details.name}"
        disabled={@is_filing}
        on.click={on.rank(ids.filter(id => id != grower.id))}
      >
        <Icon name={icons.x}/>
      </button>
    }
  </Sortable>
}

view WithdrawButton(meeting_id: Text, grower_id: Text, saved: List<Text>) {
  live decision = calls.deciding_on(saved)

  <button
    type="button"
    class="ghost"
    disabled={@is_filing}
    on.click={
      is_sure = await dialog.confirm(
        "Withdraw this request?",
        detail: "Nobody will carry the vote, and its place in the queue is lost.",
        accept: "Withdraw it",
        is_destructive: true,
      )

      if is_sure {
        await Server.proxies.withdraw(meeting_id, grower_id, @decision.seen)
      }
    }
  >
    "Withdraw"
  </button>
}
