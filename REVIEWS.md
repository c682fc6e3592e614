# Reviews

## 2027-01-09, at 4939be5
Two bugs, both in what a plan with a time limit costs. No wrong answer and no panic.

### What I tried
- 195,000 random jobs, through a caller outside the project, against a model of my own. They had hubs, loop-free maps, many starts and finishes, odd names, impossible sequences of up to 12 nodes, walks that stopped early, times and limits. The requirements, covers, times, reasons and least times all matched. Where README.md promises them, so did the fewest walks (42,000 jobs) and the fewest steps (16,000), and no walk had time left for a later one (100,000).
- About 35 shapes of map at up to 64,000 nodes, and four of them with six spreads of times.
- A chain of a million nodes, an impossible sequence of 100,000, times that add up to more than 32 bits, the largest time limit, an empty `cover`, and a `search_limit` of 0 and on each side of its edge.

### Bugs
**1. With a few slow pages and a time limit, planning takes minutes.** This is a map like README.md's 5,000 pages with 10 links each. One page in ten takes ten minutes, the rest take 1 to 7 seconds, and a walk may take an hour.

```stet
n = 5_000
var edges = List<(Text, Text)>(), x = 1
var options = Options { cover: [:edge_pairs], time_limit: 3_600 }
for i in 0..n {
  edges.push(("{i}", "{(i + 1) % n}"))
  for _ in 0..9 {
    x = x * 48271 % 2147483647
    edges.push(("{i}", "{x % n}"))
  }

  options.times.push(("{i}", if i % 10 == 0 { 600 } else { 1 + i % 7 }))
}

plan = FlowGraph.new(edges, ["0"], ["{n - 1}"]).plan(options)
```

- Right: a plan in seconds. With no times and a limit of 50, the same map gets a plan of about the same size, 15,902 walks, in 7 s. Rule 11 in NOTES.md says that running time doesn't grow with the size of the times. README.md warns that widely differing times are slower, but its worst figure is 13 s, for 100,000 pages and times up to a million.
- Seen: 15,210 walks after 148 s, and 151 s and 176 s in two other runs. It grows about as the square of the map: 9 s for 1,250 pages, and 42 s for 2,500. Giving the odd pages 1 and the even ones `1 + i % 600` took 110 s.

**2. With a time limit, a small plan for a page with many links can take gigabytes.** The edges are list>p and p>done for each of 50,000 pages p, and one long way back, done>0>1>…>999>list. The start is list and the finish is done, with `cover: [:edges]` and `time_limit: 30`.

- Right: about 0.2 GB. The way back is too long, so the plan is just 50,000 walks of three steps. With 999>list marked impossible, the same map gets as many walks and steps in 0.17 GB and 0.2 s. Rule 9 in NOTES.md says that a page with many links doesn't make a small plan take a lot of memory.
- Seen: that plan, but in 3.9 GB and 3.7 s. Memory grows as the pages times the length of the way back: 1.6 GB for 20,000 pages and 1,000 steps, and 2.5 GB for 100,000 pages and 300 steps.

### For the owner to decide
README.md or NOTES.md allows each of these, but they could hurt a user.

- **A stopped walk can hide a dead end.** Take home>cart, cart>paid and cart>error, from home to paid, for edges. The plan lists cart>error as having no way to a finish. Once home>cart>error is submitted, it lists nothing. This is the open question in NOTES.md.
- **Prime paths alone can give no walk.** For home>cart>paid>receipt with the finish at paid, the one prime path is uncoverable, so home>cart>paid is never run.
- **More time can mean more walks.** Take a>a, b>a, a>b and a>f, from a to f, for edge pairs, with b>a>f impossible. A limit of 9 gives one walk of 9 steps. A limit of 10 gives two, with 14 steps in all.
- **A large map with no loops is slow, and README.md doesn't say so.** Take 5,000 pages that each link to the next and to 9 at random of the 100 after them, for edge pairs. That took 98 s and 1.4 GB, and 10,000 pages took 196 s. With one more link, from the last page to the first, it took 1.5 s. I haven't counted it as a bug, since only the first is promised the fewest steps, and I haven't shown that those can be found in seconds.
