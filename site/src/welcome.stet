// What a visitor sees: how the app works, and a form to sign in or join.
import icons { Icon }
import ../../src/show
import ./sign_in { SignInForm }

pub view Welcome() {
  live show_name = Server.show.name()

  <main class="welcome">
    <div class="poster">
      <p class="eyebrow">{@show_name else ""}</p>
      <h1>"Ten pitches a day." <br/> "The right ten."</h1>
      <ol>
        <li>
          <Icon name={icons.list_ordered}/>
          <div>
            <b>"Both sides rank, in private."</b>
            "Buyers rank what they're shopping for, and exhibitors rank who they want to meet."
          </div>
        </li>
        <li>
          <Icon name={icons.shuffle}/>
          <div>
            <b>"One fair round a day."</b>
            "Each buyer holds on to their best pitches, and the rest try elsewhere."
          </div>
        </li>
        <li>
          <Icon name={icons.star}/>
          <div>
            <b>"A short inbox, and real leads."</b>
            "An exhibitor learns who a buyer is only when that buyer says they're interested."
          </div>
        </li>
      </ol>
    </div>
    <SignInForm/>
  </main>
}
