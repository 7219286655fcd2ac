// How to play, which is shown before the first word and whenever it's asked for.

pub view Guide() {
  <ul class="guide">
    <li>
      <b>"Swallow. "</b>
      "Lay each word beside the last one, wherever you'd like the sentence to bend."
    </li>
    <li>
      <b>"Believe. "</b>
      "Certain words become a belief for as long as they touch, side by side or on a slant. "
      "Beliefs open answers to those you meet, and Show answers brings them into view."
    </li>
    <li>
      <b>"Be remembered. "</b>
      "Your answers change the regard of the rotifers and the moth, as each card shows. "
      "At 2 or more they're friends, who open answers at the flood and after. "
      "At −2 or less they're foes, who refuse to help, whatever you believe."
    </li>
    <li>
      <b>"Hold together. "</b>
      "A tight coil takes less membrane than a straggling one. "
      "You'll be warned before anything that would burst you. "
      "A move that jams you leaves no safe move to follow it. "
      "An answer says if it would leave too little membrane for any fold to reach the next encounter."
    </li>
    <li>
      <b>"Think again. "</b>
      "Drag a word, or press it and then a place, and the sentence trails after it like a rope."
    </li>
    <li>
      <b>"Go back. "</b>
      "Undo takes back a step, and Redo puts it back. "
      "Redo forgets once you make a new move, start over, reload, leave the page or play in another tab."
    </li>
  </ul>
}
