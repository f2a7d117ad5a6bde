import widgets/dialog

pub view Help(on.close) {
  <dialog.Dialog aria-label="How to play" on.close={on.close()}>
    <header class="row">
      <h2>"How to play"</h2>
      <button class="end" on.click={on.close()}>"Close"</button>
    </header>
    <p>
      <strong>"Reach all five rods with one bolt. "</strong>
      "Each letter drops the bolt by a row, and bends it by the amount on its key. "
      "A word reaches a rod by ending on its tip. "
      "So “←7 in 5” asks for five letters that add up to 7 to the left."
    </p>
    <p>
      <strong>"Share trunks to save charge. "</strong>
      "Each letter costs 1, but words that begin alike pay for that beginning once. "
      "STORM costs 5, and STORK then costs just 1. "
      "Removing a word gives back the letters that only it used."
    </p>
    <p>
      <strong>"Swap in a better word. "</strong>
      "If your word ends on a rod that has one, Enter swaps them. "
      "You get the old word’s refund and pay for the new one, so the refund counts toward the cost."
    </p>
    <p>
      <strong>"Scout for free. "</strong>
      "Nothing is spent until you press Enter, and Escape clears your letters. "
      "A rod glows for as long as your letters can lead to it, by a word that you can afford. "
      "Click a letter of the bolt to fork from there."
    </p>
    <p>
      <strong>"Steer around balloons. "</strong>
      "In the second season, storms 101 to 150, a word is blocked if any letter lands on one. "
      "Passing by between rows is fine. "
      "Keys that would hit one are marked, and blocked words are struck through in the list. "
      "They cost nothing to try, and make no rod glow."
    </p>
    <p>
      <strong>"Spend less for more stars. "</strong>
      "The cheapest bolt earns three, and one that's within 2 of it earns two."
    </p>
    <p class="muted">
      "The list has about 5,000 words of 4 to 6 letters. It leaves out most plurals."
    </p>
  </dialog.Dialog>
}
