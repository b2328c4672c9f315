// The terms of a made-up photo service, for trying the app. Its definitions build on each other.
import ./draft { Draft, Wording }

pub fn fill(edit draft: Draft) {
  for (title, text) in definitions { _ = draft.add(:definition, Wording { title, text }) }
  for (title, text) in clauses { _ = draft.add(:clause, Wording { title, text }) }
}

const definitions: List<(Text, Text)> = [
  ("Service", "means the Harbor photo library, on the web and in our apps."),
  ("Photo", "means a picture or a video that you upload."),
  ("Fee", "means the monthly price that was shown when you chose your plan."),
  ("Partner", "means a company that stores files or takes payments on our behalf."),
  ("Usage Data", "means the times at which you sign in, and the kind of device that you use."),
  ("Personal Data", "means your name, your email address and your Usage Data."),
  ("Account Records", "means your invoices, your messages to us and your Personal Data."),
]

const clauses: List<(Text, Text)> = [
  (
    "Who may join",
    "You may use the Service if you are at least 16 years old. Keep your password to yourself.",
  ),
  (
    "Your photos",
    "Your Photos remain yours. We copy them only as far as we need to in order to run the Service.",
  ),
  (
    "Paying",
    "We charge the Fee at the start of each month. If a payment fails, you have 14 days to put it right.",
  ),
  (
    "Privacy",
    "We use your Personal Data to run the Service and to keep it secure. We never sell it.",
  ),
  ("Sharing", "We give Personal Data to Partners only for the purposes in [[Privacy]]."),
  (
    "Leaving",
    "You may close your account at any time. We then delete your Photos within 30 days, and keep your Account Records for two years.",
  ),
  (
    "Disputes",
    "These terms are governed by the law of Ireland, and either of us may go to its courts.",
  ),
]
