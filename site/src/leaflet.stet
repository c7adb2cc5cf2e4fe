import icons { Icon }
import widgets/dialog

// A dialog that looks like a printed leaflet.
pub view Leaflet(title: Str, children: view(), on.close) {
  <dialog.Dialog class="leaflet" aria-label={title} on.close={on.close()}>
    <header>
      <h2>{title}</h2>
      <button class="ghost icon" aria-label="Close" on.click={on.close()}>
        <Icon name={icons.x}/>
      </button>
    </header>
    <div>children()</div>
  </dialog.Dialog>
}
