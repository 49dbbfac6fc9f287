// Explains the sums, for a chef who wonders whether to trust them.

pub view Method() {
  <details class="method">
    <summary>"How this is worked out"</summary>
    <div class="stack">
      <p>
        <strong>"Demand. "</strong>
        "Today’s share could be that of any past day. Each share is tried across your range of "
        "headcounts, and the middle of the range counts most."
      </p>
      <p>
        <strong>"Sold-out days. "</strong>
        "These only show that demand was higher than sales, so they pass their weight to the days "
        "with a higher share. If there are none, the page guesses 5 to 20% more than the best day. "
        "Either way, it counts at least one diner who missed out."
      </p>
      <p>
        <strong>"Profit. "</strong>
        "You pay for all that you cook. Leftovers earn nothing, and nor does a diner who misses "
        "out. A day sells out if even one diner does."
      </p>
      <p>
        <strong>"The backup. "</strong>
        "You decide from one count of sales, which can mislead you, so a backup is sometimes wasted "
        "and sometimes missed. Diners who find the counter empty don’t wait for it."
      </p>
      <p>
        <strong>"The menu. "</strong>
        "Its dishes get their least counts, and the split of the oven that earns most in all. Their "
        "backups have to fit together too. A diner who misses one dish doesn’t switch to another."
      </p>
      <p>"All that you enter stays in this browser."</p>
    </div>
  </details>
}
