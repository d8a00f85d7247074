// What a visitor sees: the idea in one picture, and the form to sign in.
import ../../share/numbering { Numbering }
import ../../share/places { Bounds, Place }
import ../../share/reach { Reach }
import ./facade { Facade }
import ./sign_in { SignInForm }

const sender = Place { floor: 3, position: 3 }

pub view Welcome() {
  <main class="welcome">
    <hgroup>
      <h1>"Notes Through the Wall"</h1>
      <p>"A party, some drilling, a drip. Tell the neighbors who'll notice, and spare the rest."</p>
    </hgroup>
    <SignInForm/>
    <Facade
      bounds={Bounds { bottom: 1, top: 5, width: 5 }}
      label="A note from 3C reaches the four homes that adjoin it"
    >
      view opening(place) {
        shade: Literal = if place == sender {
          "origin"
        } else if Reach.adjoining.covers(sender, place) {
          "reached"
        } else {
          "plain"
        }
        <div class="window shade-{shade}"><b>{Numbering.letters.name_for(place)}</b></div>
      }
    </Facade>
  </main>
}
