// Steps on the page that several features' scenes take.
import test_tabs { BrowserTab, css }
import server/scenarios { TestClient, checkpoint }
import ../../share/joining { anyone_may_join }
import ./accounts { address_of, invited, mailed_code }

pub fn join_by_form(tab: BrowserTab, name: Str) {
  if not anyone_may_join {
    _ = invited(name)
    return sign_in_by_form(tab, name, "a-password")
  }

  since = checkpoint()
  ask_to_join(tab, name)
  tab.type("Code", mailed_code(name, since))
  tab.click("Join")
}

pub fn ask_to_join(tab: BrowserTab, name: Str) {
  tab.click("Create an account")
  tab.type("Email", address_of(name))
  tab.type("Name", name)
  tab.type("Password", "a-password")
  tab.click("Join")
}

pub fn sign_in_by_form(tab: BrowserTab, name: Str, password: Str) {
  tab.type("Email", address_of(name))
  tab.type("Password", password)
  tab.click("Sign in")
}

// Opens the duplicate's screen, and goes as far as the last question.
pub fn about_to_merge(manager: TestClient, id: Str, kept_title: Str) -> BrowserTab {
  tab = manager.open_tab("/requests/{id}")
  tab.click("Merge into another request")
  tab.type("Search the other open requests", kept_title)
  tab.click(css("[role=option] strong", text: kept_title))
  tab
}

// Each line of each row in "Your votes".
pub fn own_votes(voter: TestClient) -> List<Text> {
  tab = voter.open_tab("/votes")
  lines = tab.texts(css(".summary > *"))
  tab.close()
  lines
}
