// A device that's full can't store an unsent try, and may still have an earlier state of it. A try
// has to come back whole or not at all, so after a reload that state is discarded, and she's told.
import drafts
import router

pub view LostTryNotice() {
  <p class="alert warning" role="alert">
    "This device couldn't keep your unsent try, so none of it has come back."
  </p>
}

// `address` is the case's, and `number` is that of the try that she's entering.
pub helper try_loss(address: Href, number: Int) {
  live kept = drafts.all.filter(it => it.path == address)
  live is_stored = @kept.all(it => it.is_stored)
  live flag = unstored_flag(address, @is_stored)

  // If the flag is up but no draft is waiting to be stored, a reload has lost one. This is set only
  // once, since the flag comes down as soon as the form opens. It's the try's number, and not a
  // Bool, so that the notice goes once that try is spent.
  var lost_number = if @flag.is_up and @is_stored { some(number) } else { none }
  pub live is_lost = @lost_number == number

  task discard_earlier_state {
    if @lost_number is none { return }
    for earlier in @kept { drafts.discard(earlier) }
  }
}

// Keeps "?unstored" in the address while the try can't be stored. The address is used because it
// lasts through a reload even on a full device.
helper unstored_flag(address: Href, is_stored: Bool) {
  pub live is_up = router.query("unstored") is not none

  task rewrite_the_address {
    restart on is_stored

    if not is_stored {
      router.replace("{address}?unstored")
    } else if @is_up {
      router.replace(address)
    }
  }
}
