// What the number of wordings on a receipt's sent lines means for "Unmatch".

// Only a reviewer's match puts two wordings on one receipt.
pub fn is_matched(wordings: Int) -> Bool { wordings > 1 }

// With two, it makes no difference which one leaves.
pub fn needs_choice(wordings: Int) -> Bool { wordings > 2 }
