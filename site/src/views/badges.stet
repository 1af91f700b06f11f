import ../rules/forecast { Verdict }
import ../words

pub view VerdictBadge(verdict: Verdict) {
  <span class="badge" class.danger={verdict == :misses} class.success={verdict == :meets}>
    {words.verdict(verdict)}
  </span>
}
