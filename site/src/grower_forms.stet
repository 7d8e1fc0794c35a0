// The dialogs in which the secretary keeps the register.
import editing { Draft }
import widgets/dialog { Dialog }
import ../../src/growers
import ../../src/state { GrowerDetails }
import ./layout { Field, FormButtons }

pub view NewGrowerDialog(on.close) {
  var draft = Draft<GrowerDetails>.blank()

  <Dialog aria-label="New grower" on.close={on.close()}>
    <h2>"New grower"</h2>
    <form
      edits={edit @draft}
      key="new"
      on.submit={
        _ = await Server.growers.add(form)
        on.close()
      }
    >
      <GrowerFields details={edit @draft}/>
      <FormButtons accept="Add to the register" on.cancel={on.close()}/>
    </form>
  </Dialog>
}

view GrowerFields(edit details: Draft<GrowerDetails>) {
  <Field label="Full name" value={edit @details.name} required autocomplete="off"/>
  <Field label="Their estate or village" value={edit @details.estate} autocomplete="off"/>
}
