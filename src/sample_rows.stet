// The made-up agency that sample.stet loads. Values are written as a person would type them.
import ../share/values { Kind, Range }
import ./register { Description, Name, Reason, Setting }

pub fn settings() -> List<(Text, Setting)> {
  claim every row in result { row.1.default.is_trimmed() }

  languages = Kind.choice(["pl", "en", "de", "uk"])
  gateways = Kind.choice(["PayU", "Przelewy24", "Tpay"])
  [
    ("app.language", setting("Language", languages, "pl", "Used until a user picks one.")),
    ("brand.accent", setting("Accent color", :color, "#1d4ed8", "Colors buttons and links.")),
    ("brand.greeting", setting("Greeting", :text, "Dzień dobry!", "Tops the home screen.")),
    ("loyalty.enabled", setting("Loyalty card", :switch, "Off", "Gives a stamp for each order.")),
    ("orders.free_delivery", setting("Free delivery from (zł)", up_to(1000), "150")),
    ("orders.lockers", setting("Parcel lockers", :switch, "On", "Offers lockers at checkout.")),
    ("payments.blik", setting("BLIK payments", :switch, "Off", "Lets users pay with a BLIK code.")),
    ("payments.gateway", setting("Payment gateway", gateways, "PayU")),
    ("push.weekly_limit", setting("Promotions a week", up_to(21), "3", "Caps marketing messages.")),
    ("session.minutes", setting("Session timeout (min)", up_to(480), "30")),
  ]
}

fn setting(title: Name, kind: Kind, typed: Str, description: Description = "") -> Setting {
  default = kind.parse(typed) else panic("a sample's default is one that its kind allows")
  Setting { title, description, kind, default }
}

fn up_to(most: values.Number) -> Kind {
  require most >= 0

  :number(Range { most })
}

pub data SamplePackage { name: Name, description: Description, values: List<(Text, Text)> }

pub const packages: List<SamplePackage> = [
  SamplePackage {
    name: "Start",
    description: "For one shop that's new to selling online.",
    values: [("orders.lockers", "Off"), ("push.weekly_limit", "1")],
  },
  SamplePackage {
    name: "Biznes",
    description: "For growing chains that want customers to come back.",
    values: [("loyalty.enabled", "On"), ("payments.blik", "On")],
  },
  SamplePackage {
    name: "Premium",
    description: "Everything that the app can do.",
    values: [("loyalty.enabled", "On"), ("payments.blik", "On"), ("push.weekly_limit", "7")],
  },
]

// An exception has a key, a value, the days until its review, and a reason.
pub data SampleClient {
  name: Name,
  package: Text = "",
  exceptions: List<(Text, Text, Int?, Reason)> = [],
}

pub const clients: List<SampleClient> = [
  SampleClient {
    name: "Apteka Pod Lipą",
    package: "Biznes",
    exceptions: [
      ("loyalty.enabled", "Off", none, "Their lawyer counts stamps as pharmacy advertising."),
      ("session.minutes", "10", none, "Orders show prescriptions, so idle sessions must end soon."),
    ],
  },
  SampleClient {
    name: "Browar Trzy Mosty",
    exceptions: [
      ("brand.accent", "#b45309", none, "The amber from their labels."),
      ("orders.lockers", "Off", none, "A courier has to check the buyer's age."),
      ("payments.blik", "On", none, "Bought as an add-on."),
    ],
  },
  SampleClient { name: "Cukiernia Malina", package: "Start" },
  SampleClient {
    name: "Hotel Bursztyn",
    package: "Premium",
    exceptions: [
      ("app.language", "de", none, "Most of their guests come from Germany."),
      ("brand.greeting", "Willkommen!", none, "Goes with the German app."),
    ],
  },
  SampleClient {
    name: "Kino Światowid",
    package: "Biznes",
    exceptions: [("push.weekly_limit", "10", -6, "Raised for their film festival.")],
  },
  SampleClient {
    name: "Księgarnia Sowa",
    exceptions: [
      ("orders.free_delivery", "99", 45, "A trial, to match the big bookshops."),
      ("payments.blik", "On", none, "Readers kept abandoning card payments."),
    ],
  },
  SampleClient {
    name: "Kwiaciarnia Róża",
    package: "Start",
    exceptions: [
      ("brand.accent", "#be185d", none, "From their brand book."),
      ("payments.blik", "On", -20, "Free for three months, as an apology for the late launch."),
    ],
  },
  SampleClient { name: "Łódzkie Rowery" },
  SampleClient {
    name: "Optyk Wiśniewski",
    exceptions: [
      ("session.minutes", "30", none, "Their security audit approved exactly 30 minutes."),
    ],
  },
  SampleClient { name: "Piekarnia Kłos" },
  SampleClient {
    name: "Siłownia Żubr",
    package: "Premium",
    exceptions: [
      ("payments.gateway", "Tpay", none, "They have their own contract for memberships."),
    ],
  },
  SampleClient { name: "Zielony Koszyk", package: "Biznes" },
]
