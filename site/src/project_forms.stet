// The forms that add a project and edit one.
import editing { Draft }
import text_search
import widgets/combobox
import widgets/dialog
import ../../share/entries { Entry, on_one_line }
import ../../src/projects { ProjectRow }
import ./layout { Field }
import ./parts { DialogButtons }

pub view NewProjectDialog(on.close) {
  var draft = Draft<Entry>.blank()

  <dialog.Dialog aria-label="New project" on.close={on.close()}>
    <form
      edits={edit @draft}
      key={1}
      on.submit={
        _ = await Server.projects.add(form)
        form.reset()
        await on.close()
      }
    >
      <h2>"New project"</h2>
      <EntryFields entry={edit @draft}/>
      <DialogButtons accept="Add" on.cancel={on.close()}/>
    </form>
  </dialog.Dialog>
}

pub view EditProjectDialog(project: ProjectRow, on.close) {
  var draft = Draft.of(project.entry).preset((edit shown) => {
    editing.enter(edit shown.title, on_one_line(project.entry.title))
    editing.enter(edit shown.students, on_one_line(project.entry.students))
    editing.enter(edit shown.school, on_one_line(project.entry.school))
    editing.enter(edit shown.category, on_one_line(project.entry.category))
  })

  <dialog.Dialog aria-label="Project {project.number}" on.close={on.close()}>
    <form
      edits={edit @draft}
      key={project.id}
      on.submit={
        await Server.projects.update(project.id, form)
        await on.close()
      }
    >
      <h2>"Project {project.number}"</h2>
      <EntryFields entry={edit @draft}/>
      <DialogButtons accept="Save" on.cancel={on.close()}/>
    </form>
  </dialog.Dialog>
}

view EntryFields(edit entry: Draft<Entry>) {
  live known = Server.projects.known_names()

  <Field label="Title" value={edit @entry.title} required autofocus/>
  <Field label="Students" value={edit @entry.students} required/>
  <SuggestingField
    label="Their school"
    text={@entry.school.text()}
    known={@known?.schools else []}
    form-part={edit @entry.school}
    on.enter={editing.enter(edit @entry.school, value)}
  />
  <SuggestingField
    label="Category (optional)"
    text={@entry.category.text()}
    known={@known?.categories else []}
    form-part={edit @entry.category}
    on.enter={editing.enter(edit @entry.category, value)}
  />
}

// Offers the names that are already in use, so that each is spelled one way.
view SuggestingField(label: Str, text: Str, known: List<Text>, on.enter: Text, ...input) {
  live offered =
    known.map(on_one_line).filter(name => name != text and text_search.contains(name, text))

  <div>
    <label>
      {label}
      <combobox.Combobox
        text={text}
        options={@offered}
        no_options=""
        on.input={on.enter(value)}
        on.pick={on.enter(value)}
        ...
      >
        view row(name) { {name} }
      </combobox.Combobox>
    </label>
  </div>
}
