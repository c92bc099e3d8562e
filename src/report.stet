// The text that the planner and the operator read.
import ./job { Job }

pub fn describe_job(job: Job) -> Text {
  machine = job.machine
  limit = if machine.max_sizes is some(most) {
    "at most {counted(most, "size")}"
  } else {
    "any number of sizes"
  }

  """
    Order:    {counted(job.quantities().sum(), "piece")} in {counted(job.demands.size, "size")}
    Machine:  stock length {length_text(machine.stock)}, {length_text(machine.kerf)} lost per cut, {limit} per pattern

    """
}

// Totals can be too large for a Measurement, so this places the decimal point itself.
fn length_text(ticks: i128) -> Text {
  require ticks >= 0

  "{ticks / 10_000}.{Int(ticks % 10_000).zero_pad(4)}".without_trailing_zeros()
}

fn counted(count: Int, noun: Str) -> Text { "{count} {noun}{if count == 1 { "" } else { "s" }}" }

expect length_text(0) == "0" and length_text(100_0000) == "100" and length_text(625) == "0.0625"
