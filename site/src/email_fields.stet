// The fields for an email address. A browser's own, `type="email"`, catches an address with no "@".
// But it also refuses a letter like "é" before the "@", which an account can have, and Chromium
// sends a domain like bücher.example as xn--bcher-kva.example. Each job needs a different part of
// that.
import ./layout { Field }

// For joining. The server has to see the domain as it was typed in order to refuse it, so this is a
// text field that only brings up the keyboard for addresses.
pub view JoiningEmailField(...input) {
  <Field
    label="Email"
    name="email"
    inputmode="email"
    autocapitalize="none"
    spellcheck="false"
    required
    ...
  />
}

// For inviting. This is the browser's own field, so an account gets the spelling that the same
// browser will send to sign in. The price is that éva@example.com can't be invited.
pub view InviteeEmailField() {
  <Field label="Their email" name="email" type="email" required autocomplete="off"/>
}

// For naming an account, as in signing in. This is the browser's own field too, since accounts have
// been saved as that respelled them. Give its form `novalidate={stumps_browsers(…)}` of what's
// typed, because only a whole form can turn off the browser's checks.
//
// Leave the `<form>` tag in the view that makes the call. If it's drawn from here, the HTML that
// the server sends ahead of the script no longer says which call it makes.
pub view AccountEmailField(...input) {<Field label="Email" name="email" type="email" required .../>}

// Whether the browser's field would refuse this address for the letters before its "@".
pub fn stumps_browsers(address: Str) -> Bool { not address.cut('@').0.is_ascii() }
