// Small shows, each as an earlier release saved it. Their files are in earlier_releases/.
import server/scenarios { wait }
import ./main { play_with }

// Each is the last release before the change that it's named for.
pub type Release =
  // Ann has a limit of 4, and ranks Cheese, Wine and Bakery. Round 1 sent her a Gouda, which she
  // marked and noted, and then plenty more was posted.
  | before_shares
  // This is the show in retiring.tests' `after_first_round`, with Brie paused.
  | before_retiring
  // This release told words apart by their spacing, and didn't date an invitation. To
  // `cast.open_show` its show adds:
  // - the categories "Wine and spirits" and "Wine  and spirits";
  // - Eve's two Goudas, with "50% off today." and "50 % off today.", and Ann, who shops for cheese;
  // - an invitation for zo@example.com to join the staff, as "Zo Tpyo".
  | before_ignoring_spacing

const shares_0: [u8] = embed "earlier_releases/before_shares/state.0"
const shares_1: [u8] = embed "earlier_releases/before_shares/state.1"
const retiring_0: [u8] = embed "earlier_releases/before_retiring/state.0"
const retiring_1: [u8] = embed "earlier_releases/before_retiring/state.1"
const spacing_0: [u8] = embed "earlier_releases/before_ignoring_spacing/state.0"
const spacing_1: [u8] = embed "earlier_releases/before_ignoring_spacing/state.1"

// Starts today's server on that release's show, and runs a scene two days after it was saved.
pub fn play_show_from(release: Release, scene: fn()) {
  (first, second) = match release {
    :before_shares => (shares_0, shares_1)
    :before_retiring => (retiring_0, retiring_1)
    :before_ignoring_spacing => (spacing_0, spacing_1)
  }

  files: [(Str, [u8])] = [("data/state.0", first), ("data/state.1", second)]
  play_with(() => {}, files: files, () => {
    // Every scene gives its calls the same keys, so let the server forget those of the old one.
    wait(48h)
    scene()
  })
}
