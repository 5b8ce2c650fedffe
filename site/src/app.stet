import icons { Icon }
import locale
import widgets/dialog
import widgets/toasts
import ./session
import ./views/advice { Pairs, Warnings }
import ./views/board { Board }
import ./views/meter { Meters }
import ./views/open_popup { OpenPopup }
import ./views/summary { Summary }

view Page() {
  live year = session.plan.year()

  <div class="app">
    <header class="top">
      <span class="logo"><Icon name={icons.arrow_right_left}/></span>
      <hgroup>
        <h1>"Supplier Conversion Board"</h1>
        <p>
          "{session.plan.title} · {locale.date(@year.starts)} to {locale.date(@year.last_day())}"
        </p>
      </hgroup>
    </header>
    <main class="workspace">
      <div class="stack"><Summary/><Board/></div>
      <aside class="rail"><Warnings/><Pairs/><Meters/></aside>
    </main>
    <OpenPopup/>
    <dialog.ConfirmDialog/>
    <toasts.ToastList/>
  </div>
}
