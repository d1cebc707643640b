// The rows that a cursor lists. They're in order of name.
import ./airflow { Airflow }
import ./network { Airway, Network }
import ./reversals { Baseline }
import ./trials { Shortfall }
import ./units { Name }
import ./upset { Setting, Upset }

// Settings can be listed even if the flows don't settle.
pub type View = settings(Settings) | results(Results) | trials(Trials)
pub type Settings = airways | areas | upsets
pub type Results = flows | supply | starved | reversed
pub type Trials = exposed | risks

pub fn View.named(word: Str) -> View? {
  if Settings.from_name(word) is some(view) { return :settings(view) }
  if Trials.from_name(word) is some(view) { return :trials(view) }
  :results(try Results.from_name(word))
}

pub fn Settings.rows(self, network: Network) -> List<Text> {
  match self {
    :airways => network.airways.keys().sorted().map(name => airway_row(name, network.airways[name]))
    :areas => network.areas.keys().sorted().map(name => area_row(network, name))
    :upsets => network.upsets.keys().sorted().map(name => upset_row(name, network.upsets[name]))
  }
}

pub fn Results.rows(self, baseline: Baseline, airflow: Airflow) -> List<Text> {
  match self {
    :flows => airflow.network.airways.keys().sorted().map(name => flow_row(airflow, name))
    :supply => airflow.network.areas.keys().sorted().map(name => supply_row(airflow, name))
    :starved => airflow.starved().map(name => supply_row(airflow, name))
    :reversed =>
      reversals.since(baseline, airflow).map(name => reversal_row(baseline, airflow, name))
  }
}

// These balance the plan once for each try, so they can take minutes.
pub fn Trials.rows(self, plan: Network, max_rounds: Int) -> List<Text> {
  match self {
    :exposed => plan.upsets.keys().sorted().flat_map(name => exposed_rows(plan, name, max_rounds))
    :risks => trials.risks(plan).filter_map(setting => risk_row(plan, setting, max_rounds))
  }
}

fn exposed_rows(plan: Network, name: Name, max_rounds: Int) -> List<Text> {
  failure = trials.failure(plan, plan.upsets[name], max_rounds) else return []
  match failure {
    :starved(short) => short.map(it => "{name} starved {shortfall_words(it)}")
    :off_curve(airway) => ["{name} off-curve {airway}"]
    :unsettled => ["{name} unsettled"]
  }
}

fn risk_row(plan: Network, setting: Setting, max_rounds: Int) -> Text? {
  word = setting_word(setting)
  match try trials.failure(plan, Upset.single(100, setting), max_rounds) {
    :starved(short) => "{word} starved {short.size} {shortfall_words(trials.worst(short))}"
    :off_curve(airway) => "{word} off-curve {airway}"
    :unsettled => "{word} unsettled"
  }
}

fn shortfall_words(it: Shortfall) -> Text { "{it.area} {as_typed(it.required)} {it.fresh}" }

fn airway_row(name: Name, airway: Airway) -> Text {
  var row = "{name} {airway.from} {airway.to} {as_typed(airway.resistance)}"
  if airway.door is some(door) {
    row.add(" door={if door.is_shut { "shut" } else { "open" }},{as_typed(door.resistance)}")
  }

  if airway.fan is some(fan) {
    row.add(" fan={if fan.is_on { "on" } else { "off" }}")
    for point in fan.curve.points {
      row.add(",{as_typed(point.flow)}:{as_typed(point.pressure)}")
    }
  }

  row
}

fn area_row(network: Network, name: Name) -> Text {
  area = network.areas[name]
  "{name} {area.airway} {as_typed(area.need)}"
}

fn upset_row(name: Name, upset: Upset) -> Text {
  "{name} {upset.percent} {upset.settings.map(it => setting_word(it)).join(" ")}"
}

fn setting_word(setting: Setting) -> Text { "{setting.airway}:{setting.position.name}" }

fn supply_row(airflow: Airflow, name: Name) -> Text {
  "{area_row(airflow.network, name)} {airflow.fresh[name]}"
}

fn flow_row(airflow: Airflow, name: Name) -> Text {
  airway = airflow.network.airways[name]
  "{name} {airway.from} {airway.to} {airflow.flows[name]}"
}

fn reversal_row(baseline: Baseline, airflow: Airflow, name: Name) -> Text {
  was = reversals.earlier_flow(baseline, name, airflow.network.airways[name])
  "{flow_row(airflow, name)} was={was?.text() else "new"}"
}

fn as_typed<D: Decimal>(number: D) -> Text { number.text().without_trailing_zeros() }
