// Made-up awards for trying the desk. Between them they have a receipt that's fairly split, one
// that's overclaimed, a near match, questions, and a grant at each stage but "Awaiting more lines".
import ../share/expense { Description, Expense, Reason, ReceiptNumber, Supplier, Words }
import ../share/money { Amount }
import ../share/sender { Sender }
import ../share/terms { GranteeName, Purpose }

pub type Step = accept | disallow(Reason) | query(Reason) | answer(Words) | note(Words)

pub data SampleLine { expense: Expense, steps: List<Step> }

pub data Sample {
  grantee: GranteeName,
  purpose: Purpose,
  award: Amount,
  days_until_due: Int,
  sender: Sender? = none,  // none if the report hasn't been sent
  lines: List<SampleLine> = [],
  is_closed: Bool = false,
}

fn line(
  supplier: Supplier,
  receipt_number: ReceiptNumber,
  description: Description,
  cost: Amount,
  claimed: Amount,
  steps: List<Step> = [],
) -> SampleLine {
  SampleLine { expense: Expense { supplier, receipt_number, description, cost, claimed }, steps }
}

const choir = Sender { name: "Miriam Adler", contact: "treasurer@choir.example" }
const pantry = Sender { name: "Luis Ortega", contact: "555-0142" }

pub const all: List<Sample> = [
  Sample {
    grantee: "Riverside Community Choir",
    purpose: "Winter carol tour of care homes",
    award: 1500,
    days_until_due: -40,
    sender: choir,
    is_closed: true,
    lines: [
      line("Greenline Coaches", "GC-5518", "Minibus, four evenings", 760, 760, steps: [:accept]),
      line("St. Brendan's Hall", "0231", "Rehearsal room", 900, 540, steps: [:accept]),
      line("Corner Wine Co.", "88107", "Last-night party", 94.20, 94.20, steps: [
        :disallow("The grant doesn't cover parties."),
      ]),
    ],
  },
  Sample {
    grantee: "Riverside Community Choir",
    purpose: "Spring concert with local schools",
    award: 2400,
    days_until_due: 5,
    sender: choir,
    lines: [
      line("St Brendans Hall", "#0231", "Rehearsal room", 900, 600),
      line("Hale & Sons Printing", "2041", "Programs and posters", 412.80, 412.80),
      line("Ana Ferreira", "17", "Accompanist", 650, 650, steps: [
        :accept,
        :note("Same rate as last year."),
      ]),
      line("Larkspur Music", "LM-90322", "Sheet music, 40 copies", 318.45, 318.45, steps: [
        :query("Were these all for the spring concert?"),
        :answer("Yes. The schools kept their copies."),
      ]),
      line("Bright Stage Hire", "3376", "Risers", 240, 240),
      line("Main Street Hardware", "771204", "Tape and cable covers", 36.18, 36.18),
    ],
  },
  Sample {
    grantee: "Riverside Community Choir",
    purpose: "Singing for memory workshops",
    award: 800,
    days_until_due: 12,
    sender: choir,
    lines: [
      line("Hale Printers", "INV-002041", "Large-print songbooks", 412.80, 180),
      line("Ana Ferreira", "21", "Six workshops", 540, 540),
    ],
  },
  Sample {
    grantee: "Eastside Food Pantry",
    purpose: "A second freezer",
    award: 1800,
    days_until_due: -3,
    sender: pantry,
    lines: [
      line("Northway Appliance", "A-77120", "Freezer and shelving", 2150, 1500, steps: [:accept]),
      line("Okafor Electric", "1184", "New circuit", 285.50, 285.50, steps: [:accept]),
    ],
  },
  Sample {
    grantee: "Eastside Food Pantry",
    purpose: "Weekend meal bags for children",
    award: 3000,
    days_until_due: 9,
    sender: pantry,
    lines: [
      line("Northway Appliance LLC", "A 77120", "Shelving", 2150, 650),
      line("Valley Wholesale Foods", "660413", "Rice, beans and oats", 1284.37, 1284.37),
      line("Valley Wholesale", "660431", "Dry goods", 97.10, 97.10, steps: [:accept]),
      line("Sunrise Fuel", "4471", "Deliveries", 310, 310, steps: [
        :query("Which weeks does this cover?"),
      ]),
    ],
  },
  Sample {
    grantee: "Mill Lane Youth Garden",
    purpose: "Raised beds and tools",
    award: 950,
    days_until_due: 2,
    sender: Sender { name: "Priya Nair", contact: "priya@garden.example" },
    lines: [
      line("Cedar Yard Lumber", "30918", "Boards and soil", 704.60, 704.60, steps: [:accept]),
      line("Main Street Hardware", "770988", "Tools", 260, 245.40, steps: [
        :query("The letter mentions hand tools. Is this the tiller?"),
      ]),
    ],
  },
  Sample {
    grantee: "Friends of Oak Street Library",
    purpose: "Summer reading prizes",
    award: 500,
    days_until_due: -60,
    sender: Sender { name: "Tom Whitlock", contact: "555-0177" },
    is_closed: true,
    lines: [line("Pageturner Books", "B-2209", "Book tokens", 520, 500, steps: [:accept])],
  },
  Sample {
    grantee: "Harbor Seniors' Walking Club",
    purpose: "First-aid training",
    award: 650,
    days_until_due: -8,
  },
  Sample {
    grantee: "Eastside Food Pantry",
    purpose: "Holiday hampers",
    award: 1200,
    days_until_due: 45,
  },
]
