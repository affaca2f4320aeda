// Explains the signs that are drawn on the promenade.

table Sign | mark: Str | meaning: Str {
  ground   | ""        | "Tricks can be seen from the lit ground. A spectator's shadow is the view that they block."
  stop     | "!"       | "They saw something new, and stopped. If they're hungry, more tricks will tempt them."
  star     | "★"       | "How much a trick impressed them. It halves with each repeat, and locals never forget."
  blocked  | "?"       | "They missed the trick, because someone was in the way."
  patience | ""        | "Their patience. The hungry have the least, and being teased uses it twice as fast."
  paid     | "₺"       | "They've paid, so they'll stay for their cone. They tip only if they're teased and have patience left."
  followed | ""        | "You're following them. Click on anyone to read their story, or press N for the next person and B to go back."
  sent     | "→"       | "To turn away someone who's in line and hasn't paid yet, open their story and press “Send away”."
}

pub view Guide() {
  <section class="panel" aria-label="What the signs mean">
    <ul>
      for sign in Sign.all {
        <li><i class="sign-{sign.name}">{sign.mark}</i>{sign.meaning}</li>
      }
    </ul>
  </section>
}
