import widgets/toasts
import widgets/tooltips
import ./views/catalog { Catalog }
import ./views/clearance_form { ClearanceForm }
import ./views/finalists { Finalists }
import ./views/masthead { Masthead }
import ./views/room { Room }
import ./views/stage { Stage }
import ./views/street_form { StreetForm }
import ./views/times_form { TimesForm }

view Page() {
  <div class="app">
    <Masthead/>
    <aside class="sidebar" aria-label="Your street">
      <TimesForm/><StreetForm/><ClearanceForm/>
    </aside>
    <main class="results"><Stage/><Catalog/><Finalists/><Room/></main>
    <toasts.ToastList/>
    <tooltips.Tooltips/>
  </div>
}
