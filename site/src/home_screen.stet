// The first screen.
import ../../src/show
import ./layout { Shell }

view Home() at "/" in Shell {
  live settings = await Server.show.settings()

  <h1>"Welcome to {@settings.name}"</h1>
}
