// The page. Each screen is a view with an address. To add one, write it in a file of its own and
// import that file here.

// One query's result can be newer than another's, so the page takes no index for granted.
must only panic explicitly

import calls { CallError }
import site
import ./layout { Layout, Porch }
import ./account_screen
import ./contest_screen
import ./home_screen
import ./outlines { EmptyShelf }
import ./people_screen
import ./potter_screen
import ./reset_screens
import ./sign_in { SignInForm }

// The page's settings, which an ordinary app leaves as they are.
const config = site.Config {}

// This takes a screen's place if there's no such address, or if a query that the screen awaits is
// refused.
view ErrorPage(error: CallError) at else in Layout {
  // If a session has just ended, the layout is already offering a sign-in.
  if error.kind is :signed_out and not Server.session_ended {
    <Porch><SignInForm/></Porch>
  } else {
    <div class="empty refusal">
      <EmptyShelf/>
      <h1>{error.message}</h1>
      if error.kind is :not_found { <a href="/">"Go to the contests"</a> }
    </div>
  }
}
