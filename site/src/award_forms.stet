// The forms in which a clerk describes an award.
import editing { Draft }
import router
import widgets/toasts
import ../../src/account
import ../../src/awards { ShownAward }
import ./layout { Field, Shell }

view NewAwardScreen() at "/new-award" in Shell {
  live is_clerk = await Server.account.is_clerk()

  <title>"Open an award"</title>
  <main class="flow narrow">
    <h1>"Open an award"</h1>
    if @is_clerk { <NewAwardForm/> } else { <p class="alert">"Only a clerk can open an award."</p> }
  </main>
}

view NewAwardForm() {
  <form
    class="card"
    on.submit={
      id = await Server.awards.open(form)
      form.reset()
      router.push("/awards/{id}")
    }
  >
    <Field label="Name" name="name" placeholder="Best Short Story of the Year" required/>
    <div>
      <label>"What may be nominated (optional)" <textarea name="guidance"></textarea></label>
    </div>
    <Field label="Deadline (optional)" name="deadline" type="datetime-local"/>
    <div class="columns" style.--column-width="10rem">
      <Field label="Stories on a ballot" name="ballot_size" type="number" value="5" required/>
      <Field label="Places on the shortlist" name="places" type="number" value="5" required/>
    </div>
    <p class="muted">"These two numbers decide the count, so they can't be changed later."</p>
    <footer>
      <button class="primary">"Open nominations"</button>
      <button type="button" on.click={router.push("/")}>"Cancel"</button>
    </footer>
  </form>
}

pub view DetailsForm(award: ShownAward) {
  var draft = Draft.of(award.details)

  <form
    class="card"
    edits={edit @draft}
    key={award.id}
    on.submit={
      await Server.awards.update(award.id, form)
      toasts.show("The details have been saved.", kind: :success)
    }
  >
    <h2>"Details"</h2>
    <Field label="Name" value={edit @draft.name} required/>
    <div>
      <label>
        "What may be nominated (optional)" <textarea value={edit @draft.guidance}></textarea>
      </label>
    </div>
    <Field label="Deadline (optional)" type="datetime-local" value={edit @draft.deadline}/>
    <footer><button>"Save details"</button></footer>
  </form>
}
