// What a preview adds up to. The page and the server both go by this to say whether it can be
// confirmed.

pub data Counts { listed: Int, offers: Int, invitations: Int, skipped: Int, problems: Int }

pub type Verdict = ready | has_problems | nothing_new

pub fn Counts.verdict(self) -> Verdict {
  if @problems > 0 { return :has_problems }
  if @listed == 0 and @offers == 0 { :nothing_new } else { :ready }
}
