// A *coil* is a stock that's much longer than another. Nothing marks one in a list, and both the
// greedy plan and the minimum have to notice them, each at a ratio of its own. Neither ratio can
// make a plan or a minimum wrong, but changing either changes the answers.
import ./job { Job }

// The greedy plan takes the cheapest room first, which suits stocks of about one length. It only
// thinks again about a stock that's so long that most of it could be left as scrap.
const greedy_ratio = 8

// The minimum can afford to try stocks that are much closer, since it only keeps a higher answer.
const measuring_ratio = 2

// In a greedy plan, this stock is a coil beside any that has no more capacity than this.
pub fn longest_rival(job: Job, stock: Size) -> Int { job.capacity(stock) / greedy_ratio }

// How many stocks the minimum treats as coils beside this one. They come first, being the longest.
pub fn count_beside(job: Job, short: Size) -> Size {
  job.stocks.count(stock => {
    job.machine.after_trim(stock.length) > measuring_ratio * job.capacity(short)
  })
}
