// The page. Each screen is a view with an address, in one of the files that's imported here.
import calls { CallError }
import site
import ./layout { Layout, Lobby }
import ./account_screen
import ./audit_screen
import ./audits_screen
import ./home_screen
import ./merging_screen
import ./method_screen
import ./notebook_screen
import ./people_screen
import ./reset_screens
import ./round_screen
import ./section_screen
import ./sign_in { SignInForm }
import ./working

const config = site.Config {}

// This takes a screen's place if there's no such address, or if a query that the screen awaits is
// refused.
view ErrorPage(error: CallError) at else in Layout {
  // Going to a notebook is work, unless this page takes its place.
  live _refusal = working.noticing_refusal(error)

  <Lobby>
    // If a session has just ended, the layout is already offering a sign-in.
    if error.kind is :signed_out and not Server.session_ended {
      <hgroup class="pitch">
        <h1>"Two testers, working apart."</h1>
        <p>"What they both find tells you how many barriers are still out there."</p>
      </hgroup>
      <SignInForm/>
    } else {
      <h1>{error.message}</h1>
      <a href="/">"Go to your work"</a>
    }
  </Lobby>
}
