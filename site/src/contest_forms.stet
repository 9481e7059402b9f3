// The dialogs in which a manager plans a contest or edits one.
import editing { Draft }
import router
import widgets/dialog
import ../../share/contest { Details }
import ../../src/contests
import ./layout { Field }

pub view PlanDialog(on.close) {
  var draft = Draft<Details>.blank()

  <dialog.Dialog aria-label="A new contest" on.close={on.close()}>
    <form
      edits={edit @draft}
      key={1}
      on.submit={
        id = await Server.contests.plan(form)
        router.push("/contests/{id}")
      }
    >
      <h2>"A new contest"</h2>
      <DetailsFields details={edit @draft}/>
      <footer>
        <button type="button" on.click={on.close()}>"Cancel"</button>
        <button class="primary">"Announce it"</button>
      </footer>
    </form>
  </dialog.Dialog>
}

pub view RewordDialog(id: Text, details: Details, on.close) {
  var draft = Draft.of(details)

  <dialog.Dialog aria-label="Edit the contest" on.close={on.close()}>
    <form
      edits={edit @draft}
      key={id}
      on.submit={
        await Server.contests.reword(id, form)
        on.close()
      }
    >
      <h2>"Edit the contest"</h2>
      <DetailsFields details={edit @draft}/>
      <footer>
        <button type="button" on.click={on.close()}>"Cancel"</button>
        <button class="primary">"Save"</button>
      </footer>
    </form>
  </dialog.Dialog>
}

view DetailsFields(edit details: Draft<Details>) {
  <Field
    label="Name"
    value={edit @details.title}
    placeholder="Spring Throwdown"
    required
    autofocus
  />
  <Field label="Day" type="date" value={edit @details.day} required/>
  <div>
    <label>
      "Brief"
      <textarea
        value={edit @details.brief}
        placeholder="What to throw, from how much clay, and when to arrive"
      ></textarea>
    </label>
  </div>
}
