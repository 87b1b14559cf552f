// A user's own account.
import editing { Draft }
import widgets/toasts
import ../../share/details { Contact }
import ../../src/account
import ./layout { Field, Shell }

view AccountScreen() at "/account" in Shell {
  live me = await Server.account.me()

  <title>"Your account"</title>
  <main class="flow narrow">
    <header>
      <hgroup><h1>"Your account"</h1><p>{@me.role.title}</p></hgroup>
      <a href="/visits">"Visits to your own door"</a>
    </header>
    <ContactForm contact={@me.contact}/>
    <PasswordForm/>
  </main>
}

view ContactForm(contact: Contact) {
  var draft = Draft.of(contact)

  <form
    class="card"
    edits={edit @draft}
    key={1}
    on.submit={
      await Server.account.change_contact(form)
      toasts.show("Saved.", kind: :success)
    }
  >
    <div class="pair">
      <Field label="Name" value={edit @draft.name} required autocomplete="name"/>
      <Field label="Phone (optional)" type="tel" value={edit @draft.phone} autocomplete="tel"/>
    </div>
    <footer><button class="primary">"Save"</button></footer>
  </form>
}

view PasswordForm() {
  <form
    class="card"
    on.submit={
      await Server.account.change_password(form)
      form.reset()
      toasts.show("Your password has been changed.", kind: :success)
    }
  >
    <div class="pair">
      <Field
        label="Current password"
        name="old_password"
        type="password"
        required
        autocomplete="current-password"
      />
      <Field
        label="New password"
        name="new_password"
        type="password"
        required
        autocomplete="new-password"
      />
    </div>
    <footer><button>"Change password"</button></footer>
  </form>
}
