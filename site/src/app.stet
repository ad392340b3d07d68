// The Very Polite Kappa, a festival game for one button.
import ./screen { Screen }

view Page() {
  <main>
    <h1 class="sr-only">"The Very Polite Kappa"</h1>
    <Screen/>
  </main>
}
