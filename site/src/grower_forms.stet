// The dialogs in which the secretary keeps the register.
import editing { Draft }
import widgets/dialog { AlertDialog }
import ../../src/growers { Grower }
import ../../src/state { GrowerDetails }
import ./layout { Field, FormButtons }

pub view NewGrowerDialog(on.close) {
  var draft = Draft<GrowerDetails>.blank()

  <AlertDialog aria-label="New grower" on.close={on.close()}>
    <h2>"New grower"</h2>
    <form
      edits={edit @draft}
      key="new"
      on.submit={
        _ = await Server.growers.add(form)
        on.close()
      }
    >
      <GrowerFields details={edit @draft}/>
      <FormButtons accept="Add to the register" on.cancel={on.close()}/>
    </form>
  </AlertDialog>
}

pub view EditGrowerDialog(grower: Grower, on.close) {
  var draft = Draft.of(grower.details)

  <AlertDialog aria-label="Edit a grower" on.close={on.close()}>
    <h2>"Edit a grower"</h2>
    <form
      edits={edit @draft}
      key={grower.id}
      on.submit={
        await Server.growers.update(grower.id, form)
        on.close()
      }
    >
      <GrowerFields details={edit @draft}/>
      <FormButtons accept="Save" on.cancel={on.close()}/>
    </form>
  </AlertDialog>
}

pub view PasteGrowersDialog(on.close) {
  <AlertDialog aria-label="Add many growers" on.close={on.close()}>
    <h2>"Add many growers"</h2>
    <form
      on.submit={
        await Server.growers.add_pasted(form)
        on.close()
      }
    >
      <label>
        "One grower to a line"
        <textarea
          name="lines"
          rows="8"
          required
          placeholder="Anne Vidal; Mas des Oliviers"
        ></textarea>
      </label>
      <p class="muted">
        "You can paste two columns from a spreadsheet: the name, and then the estate."
      </p>
      <FormButtons accept="Add them all" on.cancel={on.close()}/>
    </form>
  </AlertDialog>
}

view GrowerFields(edit details: Draft<GrowerDetails>) {
  <Field label="Full name" value={edit @details.name} required autocomplete="off"/>
  <Field label="Their estate or village" value={edit @details.estate} autocomplete="off"/>
}
