// The screens that post a request and reword one.
import editing { Draft }
import router
import widgets/toasts
import ../../share/wording { Wording }
import ../../src/requests
import ./layout { Field, NarrowShell }
import ./lookalikes { Lookalikes }

view NewRequestScreen() at "/new" in NarrowShell {
  var draft = Draft<Wording>.blank()

  <title>"New request"</title>
  <h1>"New request"</h1>
  <form
    class="card"
    edits={edit @draft}
    key={1}
    on.submit={
      id = await Server.requests.post(form)
      form.reset()
      toasts.show("Your request is posted, with your six points.", kind: :success)
      router.replace("/requests/{id}")
    }
  >
    <WordingFields wording={edit @draft}/>
    <Lookalikes title={@draft.title.text()}/>
    <footer>
      <button class="primary">"Post request"</button>
      <button type="button" on.click={router.push("/")}>"Cancel"</button>
    </footer>
  </form>
}

view RewordScreen(id: Text) at "/requests/{id}/edit" in NarrowShell {
  live request = await Server.requests.one(id)
  var draft = Draft.of(@request.wording)

  <title>"Edit your request"</title>
  <hgroup>
    <h1>"Edit your request"</h1>
    <p>"You can change it until someone else votes, comments, leaves a note or merges it."</p>
  </hgroup>
  <form
    class="card"
    edits={edit @draft}
    key={id}
    on.submit={
      await Server.requests.reword(id, form)
      router.return_to("/requests/{id}")
    }
  >
    <WordingFields wording={edit @draft}/>
    <footer>
      <button class="primary">"Save"</button>
      <button type="button" on.click={router.return_to("/requests/{id}")}>"Cancel"</button>
    </footer>
  </form>
}

view WordingFields(edit wording: Draft<Wording>) {
  <Field
    label="What do you need?"
    value={edit @wording.title}
    required
    autofocus
    autocomplete="off"
  />
  <div>
    <label>
      "Why does it matter to you?" <textarea rows="5" value={edit @wording.details}></textarea>
    </label>
  </div>
}
