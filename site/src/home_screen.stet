// The first screen. A newcomer chooses a side here, and everyone else goes on to their own work.
import icons { Icon }
import router
import ../../src/account { Me }
import ../../src/labels
import ../../src/show
import ./layout { Shell }

view Home() at "/" in Shell {
  live me = await Server.account.me()
  live settings = await Server.show.settings()
  live lists = await Server.labels.all()
  live start = start_of(@me)

  task go_to_start {
    restart on @start

    if @start is some(start) { router.replace(start) }
  }

  if @start is none {
    <header>
      <hgroup><h1>"Welcome to {@settings.name}"</h1><p>"What brings you here?"</p></hgroup>
    </header>
    if @lists.categories.is_empty() or @lists.kinds.is_empty() {
      <p class="empty">"The organizer is still setting up. You can join here once they're done."</p>
    } else {
      <Sides/>
    }
  }
}

fn start_of(me: Me) -> Href? {
  match me.side {
    some(:buyer) => "/inbox"
    some(:exhibitor) => "/pitches"
    none => if me.is_organizer { "/rounds" } else { none }
  }
}

view Sides() {
  <div class="columns">
    <a class="card side" href="/join/buyer" aria-label="I'm buying">
      <Icon name={icons.shopping_bag}/>
      <h2>"I'm buying"</h2>
      <p>"Rank what you're shopping for, and get no more than ten pitches a day."</p>
    </a>
    <a class="card side" href="/join/exhibitor" aria-label="I'm exhibiting">
      <Icon name={icons.store}/>
      <h2>"I'm exhibiting"</h2>
      <p>"Post a pitch, rank the buyers that you want to meet, and see who's interested."</p>
    </a>
  </div>
}
