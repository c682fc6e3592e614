# Reviews

## 2027-01-09, at 4939be5
Two bugs, both in what a plan with a time limit costs. No wrong answer and no panic.

### What I tried
- 195,000 random jobs, through a caller outside the project, against a model of my own. They had hubs, loop-free maps, many starts and finishes, odd names, impossible sequences of up to 12 nodes, walks that stopped early, times and limits. The requirements, covers, times, reasons and least times all matched. Where README.md promises them, so did the fewest walks (42,000 jobs) and the fewest steps (16,000), and no walk had time left for a later one (100,000).
- About 35 shapes of map at up to 64,000 nodes, and four of them with six spreads of times.
- A chain of a million nodes, an impossible sequence of 100,000, times that add up to more than 32 bits, the largest time limit, an empty `cover`, and a `search_limit` of 0 and on each side of its edge.

### Bugs
**1. With a few slow pages and a time limit, planning takes minutes.** This is a map like README.md's 5,000 pages with 10 links each. One page in ten takes ten minutes, the rest take 1 to 7 seconds, and a walk may take an hour.

```stet
n = 5_000
var edges = List<(Text, Text)>(), x = 1
var options = Options { cover: [:edge_pairs], time_limit: 3_600 }
for i in 0..n {
  edges.push(("{i}", "{(i + 1) % n}"))
  for _ in 0..9 {
    x = x * 48271 % 2147483647
    edges.push(("{i}", "{x % n}"))
  }

  options.times.push(("{i}", if i % 10 == 0 { 600 } else { 1 + i % 7 }))
}

plan = FlowGraph.new(edges, ["0"], ["{n - 1}"]).plan(options)
```

- Right: a plan in seconds. With no times and a limit of 50, the same map gets a plan of about the same size, 15,902 walks, in 7 s. Rule 11 in NOTES.md says that running time doesn't grow with the size of the times. README.md warns that widely differing times are slower, but its worst figure is 13 s, for 100,000 pages and times up to a million.
- Seen: 15,210 walks after 148 s, and 151 s and 176 s in two other runs. It grows about as the square of the map: 9 s for 1,250 pages, and 42 s for 2,500. Giving the odd pages 1 and the even ones `1 + i % 600` took 110 s.

**2. With a time limit, a small plan for a page with many links can take gigabytes.** The edges are list>p and p>done for each of 50,000 pages p, and one long way back, done>0>1>…>999>list. The start is list and the finish is done, with `cover: [:edges]` and `time_limit: 30`.

- Right: about 0.2 GB. The way back is too long, so the plan is just 50,000 walks of three steps. With 999>list marked impossible, the same map gets as many walks and steps in 0.17 GB and 0.2 s. Rule 9 in NOTES.md says that a page with many links doesn't make a small plan take a lot of memory.
- Seen: that plan, but in 3.9 GB and 3.7 s. Memory grows as the pages times the length of the way back: 1.6 GB for 20,000 pages and 1,000 steps, and 2.5 GB for 100,000 pages and 300 steps.

### For the owner to decide
README.md or NOTES.md allows each of these, but they could hurt a user.

- **A stopped walk can hide a dead end.** Take home>cart, cart>paid and cart>error, from home to paid, for edges. The plan lists cart>error as having no way to a finish. Once home>cart>error is submitted, it lists nothing. This is the open question in NOTES.md.
- **Prime paths alone can give no walk.** For home>cart>paid>receipt with the finish at paid, the one prime path is uncoverable, so home>cart>paid is never run.
- **More time can mean more walks.** Take a>a, b>a, a>b and a>f, from a to f, for edge pairs, with b>a>f impossible. A limit of 9 gives one walk of 9 steps. A limit of 10 gives two, with 14 steps in all.
- **A large map with no loops is slow, and README.md doesn't say so.** Take 5,000 pages that each link to the next and to 9 at random of the 100 after them, for edge pairs. That took 98 s and 1.4 GB, and 10,000 pages took 196 s. With one more link, from the last page to the first, it took 1.5 s. I haven't counted it as a bug, since only the first is promised the fewest steps, and I haven't shown that those can be found in seconds.

## 2027-01-09, a second review, at 52dd12b
Three more bugs, each of them minutes of work where seconds would do. The third is one that the first review left undecided. No wrong answer and no panic. The code hasn't changed since that review, so I didn't repeat its comparison with a model.

### What I tried
All of it was through callers that added the package with `stet add`.
- How long a `TooManyPaths` takes, and maps that join two shapes, such as a site with a long wizard or a paged archive.
- Grids, trees, paged lists and rows of choices, and 700 random jobs on maps like flow charts, menus and sites with a navigation bar. Those had up to a few thousand pages, with limits, impossible sequences and submitted walks. None of the 700 took over 8 s.
- How good the plans are, on 400 maps with loops. For edges, a walk's steps were typically 12% over the least, and at worst 72%. I also set a limit just below the longest walk, and planned again after running part of a plan.
- README.md's advice to use `tasks.isolated`, which stopped a plan at its limit on time and at its limit on memory. Six tasks that planned on one graph at once got the same answer.
- The order and wording of the refusals, a start or a finish that's impossible, and the gaps that README.md names.

### Bugs
The first two begin with this site, which is like README.md's 5,000 pages with 10 links each.

```stet
n = 5_000
var edges = List<(Text, Text)>(), x = 1
for i in 0..n {
  edges.push(("{i}", "{(i + 1) % n}"))
  for _ in 0..9 {
    x = x * 48271 % 2147483647
    edges.push(("{i}", "{x % n}"))
  }
}
```

**1. A call can take minutes to say that it's past `search_limit`.** Every page links to the home page, 0, and to a page with 1,000 files to download.

```stet
for i in 0..n { edges.extend([("{i}", "0"), ("{i}", "downloads")]) }
edges.push(("downloads", "0"))
for file in 0..1_000 { edges.extend([("downloads", "file {file}"), ("file {file}", "done")]) }
plan = FlowGraph.new(edges, ["0"], ["done"]).plan(Options { search_limit: 1_000_000 })
```

- Right: `TooManyPaths` within a second or so. The limit is what README.md tells a user to set for a large map. With one more edge, start>0, listed first, the same call fails in 9 ms.
- Seen: `TooManyPaths` after 124 s, and 92 s in another run. It grows with the files: 0.14 s for one, and 13 s for 100, in a call of `prime_paths`. A smaller site doesn't escape it: 1,000 pages took 45 s, and 200 pages with 10,000 files took 174 s.

**2. With a time limit and no `times`, a paged archive makes planning take minutes.** Each of the archive's 500 pages links to the next, and to the home page.

```stet
edges.push(("0", "archive 0"))
for i in 1..500 { edges.push(("archive {i - 1}", "archive {i}")) }
for i in 0..500 { edges.push(("archive {i}", "0")) }
options = Options { cover: [:edge_pairs], time_limit: 2_000 }
plan = FlowGraph.new(edges, ["0"], ["{n - 1}"]).plan(options)
```

- Right: a plan in seconds. The same map with no limit gets as many steps, 2.1 million, in 14 s. The site without its archive takes 9 s with the same limit. README.md only warns of times that differ widely, which the first review's bug 1 needs too. Here every page takes 1.
- Seen: 1,087 walks after 90 s, and 98 s and 137 s in two other runs. An archive of 300 pages with a limit of 1,000 took 75 s, against 6 s with no limit. One of 1,000 pages with a limit of 5,000 took 211 s, against 16 s.

**3. A large map with no loops takes minutes, though its best plan can be found in seconds.**

```stet
n = 5_000
var edges = List<(Text, Text)>(), x = 1
for i in 0..n - 1 {
  edges.push(("{i}", "{i + 1}"))
  for _ in 0..9 {
    x = x * 48271 % 2147483647
    edges.push(("{i}", "{min(n - 1, i + 1 + x % 100)}"))
  }
}

plan = FlowGraph.new(edges, ["0"], ["{n - 1}"]).plan(Options { cover: [:edge_pairs] })
```

- Right: 4,963 walks with 581,826 steps in all, in seconds. The first review didn't count this, since it hadn't shown that the fewest steps can be found quickly. A short program of mine in C, a minimum-cost flow by cost scaling, found those same two numbers in 3.4 s.
- Seen: that many walks and steps, after 106 s, and 100 s in another run.

### For the owner to decide
README.md allows each of these, but they could hurt a user.

- **The exception to the fewest walks can turn one walk into a hundred.** Take back>home, home>search and pay>back, and for each of 100 pages p, home>p, search>p, p>back and p>pay. Start and finish at home, cover the edges, and mark each back>home>p>pay impossible. The plan has 100 walks and 900 steps, with a walk for each page. One walk of 801 steps covers it all, by repeating home>p>back>home>search>p>pay>back, and the package agrees when that's submitted. README.md gives the exception, but not that it can cost this much.
- **A small map that's within `search_limit` can take gigabytes.** A corridor of 200 steps and then 16 two-way choices, which is 249 nodes, passes a limit of a million and takes 3 GB. The answer is that large, with 15 million steps, and no option bounds it.
- **A long corridor slows a large site, even with no time limit.** The site above takes 2.5 s for edge pairs. A wizard that leaves it at 0 and comes back at 1, by any of three last pages, makes that 16 s if it has 1,000 steps, and 44 s if it has 3,000. The plan is at most 13% longer. A site of 20,000 pages goes from 11 s to 89 s with an archive of 1,000 pages that link to the next, to the previous and to home.
