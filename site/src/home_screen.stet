// Sends each person on to the screen where their work is.
import router
import ../../src/account
import ./layout { Shell }

view Home() at "/" in Shell {
  live role = await Server.account.my_role()

  task forward {
    router.replace(if @role is :translator { "/desk" } else { "/poems" })
  }
}
