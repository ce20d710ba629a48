// The fields for an email address. A browser's own, `type="email"`, catches an address with no "@".
// But it also refuses a letter like "é" before the "@", which an account can have, and Chromium
// sends a domain like bücher.example as xn--bcher-kva.example. Each job needs a different part of
// that.
import ./layout { Field }

// For joining. The server has to see the domain as it was typed in order to refuse it, so this is a
// text field that only brings up the keyboard for addresses.
pub view JoiningEmailField(...input) {
  <Field
    label="Email"
    name="email"
    inputmode="email"
    autocapitalize="none"
    spellcheck="false"
    required
    ...
  />
}

// For inviting. This is the browser's own field, so an account gets the spelling that the same
// browser will send to sign in. The price is that éva@example.com can't be invited.
pub view InviteeEmailField() {
  <Field label="Their email" name="email" type="email" required autocomplete="off"/>
}

// A form that starts with the address of an account. It has the browser's own field, since accounts
// have been saved as that respelled them. Only a whole form can turn off the browser's checks,
// which this does while they'd refuse the letters before the "@".
pub view AccountEmailForm(
  edit typed: Text = "",
  email_autocomplete: Literal,
  takes_focus: Bool = false,
  children: view(),
  ...form,
) {
  <form novalidate={not @typed.cut('@').0.is_ascii()} ...>
    <Field
      label="Email"
      name="email"
      type="email"
      required
      autocomplete={email_autocomplete}
      autofocus={takes_focus}
      on.input={@typed = value}
    />
    children()
  </form>
}
