// The forms that put a judge on the panel, and say which schools are theirs.
import editing { Draft }
import text_search
import widgets/combobox
import widgets/dialog
import widgets/toasts
import ../../share/entries { School }
import ../../src/panel { JudgeRow }
import ../../src/people { Person }
import ../../src/projects
import ./layout { Field }
import ./parts { DialogButtons }

pub view InviteDialog(on.close) {
  var chosen: List<Text> = []

  <dialog.Dialog aria-label="New judge" on.close={on.close()}>
    // allow(unchecked-edit): the schools start empty, and the server refuses a judge it already has.
    <form
      on.submit={
        await Server.panel.invite(form)
        toasts.show("They're on the panel, and their invitation is on its way.", kind: :success)
        await on.close()
      }
    >
      <h2>"New judge"</h2>
      <Field label="Their name" name="name" required autocomplete="off" autofocus/>
      <Field label="Their email" name="email" type="email" required autocomplete="off"/>
      <SchoolsField chosen={@chosen} on.change={@chosen = value}/>
      <DialogButtons accept="Invite" on.cancel={on.close()}/>
    </form>
  </dialog.Dialog>
}

pub view SeatDialog(person: Person, on.close) {
  var chosen: List<Text> = []

  <dialog.Dialog aria-label="New judge" on.close={on.close()}>
    // allow(unchecked-edit): the schools start empty, and the server refuses a judge it already has.
    <form on.submit={await Server.panel.seat(person.id, form)}>
      <h2>"Add {person.name}"</h2>
      <SchoolsField chosen={@chosen} on.change={@chosen = value}/>
      <DialogButtons accept="Add" on.cancel={on.close()}/>
    </form>
  </dialog.Dialog>
}

pub view SchoolsDialog(judge: JudgeRow, on.close) {
  var draft = Draft.of(judge.schools)

  fn choose(names: [Text]) {
    @draft.clear()
    for name in names { editing.enter(edit @draft.add(), name) }
  }

  <dialog.Dialog aria-label="{judge.name}'s schools" on.close={on.close()}>
    <form
      edits={edit @draft}
      key={judge.id}
      on.submit={
        await Server.panel.set_schools(judge.id, form)
        await on.close()
      }
    >
      <h2>"{judge.name}'s schools"</h2>
      <SchoolsField chosen={@draft.map(school => Text(school.text()))} on.change={choose(value)}/>
      <DialogButtons accept="Save" on.cancel={on.close()}/>
    </form>
  </dialog.Dialog>
}

// A name that's too long stays among the chosen, where it stops the form from being sent.
view SchoolsField(chosen: List<Text>, on.change: List<Text>) {
  var typed = ""
  live known = Server.projects.known_names()
  live offered = (@known?.schools else []).filter(school => text_search.contains(school, @typed))

  <div class="stack small-gap">
    <label for="own-schools">"Own schools"</label>
    <combobox.MultiSelect
      id="own-schools"
      name="schools"
      allows_custom={true}
      no_options=""
      chosen={chosen.map(school => option(school))}
      options={@offered.map(school => option(school))}
      on.search={@typed = value}
      on.change={on.change(value.map(it => it.value))}
    >
      view chip(school) {
        if School.of(copy school.value) is none { <b class="danger too-long">"(too long) "</b> }
        {school.label}
      }
    </combobox.MultiSelect>
    <small class="muted">
      "Where they work, coach or have a child. Leave it empty if there are none."
    </small>
  </div>
}

fn option(school: Str) -> combobox.Option { combobox.Option { value: school, label: school } }
