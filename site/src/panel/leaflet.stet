// A dialog that's there to be read, from the top.
import widgets/dialog

pub view Leaflet(label: Str, heading: Str, children: view(), on.close) {
  <dialog.Dialog aria-label={label} on.close={on.close()}>
    // If Close had the focus, a short screen would open this scrolled to its end.
    <h2 tabindex="-1" autofocus>{heading}</h2>
    children()
    <footer><button on.click={on.close()}>"Close"</button></footer>
  </dialog.Dialog>
}
