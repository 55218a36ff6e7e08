// A grant, from its award to its closing.
import ../share/terms { Terms }

pub data Grant { terms: Terms, awarded_at: Moment }
