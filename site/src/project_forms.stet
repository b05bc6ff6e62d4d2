// The form that adds a project.
import editing { Draft }
import widgets/dialog
import ../../share/entries { Entry }
import ../../src/projects
import ./layout { Field }
import ./parts { DialogButtons }

pub view NewProjectDialog(on.close) {
  var draft = Draft<Entry>.blank()

  <dialog.Dialog aria-label="New project" on.close={on.close()}>
    <form
      edits={edit @draft}
      key={1}
      on.submit={
        _ = await Server.projects.add(form)
        form.reset()
        await on.close()
      }
    >
      <h2>"New project"</h2>
      <EntryFields entry={edit @draft}/>
      <DialogButtons accept="Add" on.cancel={on.close()}/>
    </form>
  </dialog.Dialog>
}

view EntryFields(edit entry: Draft<Entry>) {
  <Field label="Title" value={edit @entry.title} required autofocus/>
  <Field label="Students" value={edit @entry.students} required/>
  <Field label="Their school" value={edit @entry.school} required/>
  <Field label="Category (optional)" value={edit @entry.category}/>
}
