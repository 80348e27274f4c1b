// Whether a verdict leans on safeguards whose supports haven't all been assessed.
import ./analysis { Finding }
import ./failures
import ./independence
import ./reliance { Reliance }

// Whether the hazard's rank would be worse without the safeguards that rely on an unassessed
// support. It only searches as far as the verdict calls for.
pub fn is_provisional(reliances: [Reliance], finding: Finding, support_count: Size) -> Bool {
  verdict = finding.verdict()
  if verdict is :unguarded | :unassessed | :one_failure { return false }
  if finding.unassessed_supports.is_empty() { return false }

  firm = finding.counted.filter(safeguard => {
    not finding.unassessed_supports.any(support => reliances[safeguard].has(support))
  })

  if firm.is_empty() or not failures.singles(reliances, firm, support_count).is_empty() {
    return true
  }

  if verdict is :two_failures { return false }
  if not failures.pairs(reliances, firm, support_count).is_empty() { return true }
  verdict is :holds and independence.independent(reliances, firm).size < independence.claimed
}
