// The badges that several screens show.
import ../../share/marks { Standing }

pub view ResultBadge(qualifies: Bool, ...span) {
  <span class="badge result" class.primary={qualifies} ...>
    if qualifies { "Qualifies" } else { "Doesn't qualify" }
  </span>
}

pub view MetBadge(is_met: Bool) {
  <span class="badge met" class.primary={is_met}>
    if is_met { "Met" } else { "Not met" }
  </span>
}

pub view StandingBadge(standing: Standing) {
  match standing {
    :not_begun => <span class="badge">"Not begun"</span>
    :under_way => <span class="badge primary">"Under way"</span>
    :full_credit => <span class="badge success">"Full credit"</span>
    :ruled_out => <span class="badge success">"Rightly ruled out"</span>
    :out_of_tries => <span class="badge warning">"Out of tries"</span>
  }
}
