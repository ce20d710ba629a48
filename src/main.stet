// Starts the server, which embeds the built page. Its settings are HOST, PORT, HOSTS, DATA,
// STET_BEHIND_PROXY, ADMIN_EMAIL, ADMIN_PASSWORD and those in mail_settings.stet.

import cores
import settings
import system
import server/backend
import server/built_page
import server/compression
import server/config
import server/earlier_pages
import server/http
import server/members
import server/saved_state
import ./merges
import ./people
import ./privacy
import ./reminder_mail
import ./requests
import ./routes
import ./state { database }
import ./votes

// Only the reminders look up a person's votes without being that person or a product manager.
claim never uses state.State.votes_to_remind_of except [reminder_mail.add_jobs]

// A vote fades unless its owner chooses to renew it, so nothing else that they do may save one.
claim never uses state.State.save_vote except [requests.post, votes.back, votes.renew, votes.let_go]

// Nothing but a merge saves a vote for someone else.
claim never uses state.State.merge except [merges.merge]

// Disabling or demoting someone has to withdraw their invitations, and these are the places that
// do. Sending an invitation only sets the role of someone who has never signed in.
claim never uses members.disable except [people.set_disabled]
claim never uses members.set_role except [people.set_role, people.Invitation.save]

// A domain has any number of spellings outside ASCII, and each would give its owner another vote.
// So none of them is mailed a code to join, or can use one.
claim before backend.sign_up_with_code(email: address) {
  every at in 0..address.size {
    if address[at] == '@' {
      every later in at..address.size { address[later] < 128 }
    }
  }
}

fn main() {
  system.private_file_modes()  // so that this machine's other users can't read what it saves
  host = settings.host("HOST") else "127.0.0.1"
  port = settings.port("PORT") else 8080
  routes.config().validate(host)  // so that a bad setting stops it before it upgrades the data
  var page = built_page.load()
  with saved_state.Store = database.open(state.store_options) {
    // After a deploy, a returning visitor then downloads only what has changed in the scripts.
    earlier_pages.remember(edit page, database.upload_folder().path)
    people.add_first_admin()

    // Up to four cores serve requests. They share what's provided above, and each has its own
    // copy of anything that's created inside this call (stet doc SERVICE.cores).
    cores.each(config.core_count(port), _ => {
      http.serve(
        host,
        port,
        routes.config(),
        routes.identify,
        backend.error_response,
        store: database.upkeep(),
        router => {
          routes.add(edit router)

          router.public_page("GET /*", page)
          router.health("/healthz", () => true)
        },
        order: compression.Gzipped(),
      )
    })
  }
}
