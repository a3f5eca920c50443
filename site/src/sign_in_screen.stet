// A visitor who comes here is refused, and so gets the sign-in form. Once they're signed in, they
// go on to the screen that they'll want.
import router
import ../../src/account
import ./layout { Shell }

view SignInScreen() at "/sign-in" in Shell {
  live name = await Server.account.my_name()
  live me = await Server.account.me()

  task go_on {
    router.replace(if @me?.is_baker == true { "/oven" } else { "/bakes" })
  }

  <p>"Welcome, {@name}."</p>
}
