# Notes

## Open questions about the spec
- **What does a client get for a search that it abandoned?** UCI promises a `bestmove` for every
  `go`, and the spec forbids passing on the late one. The bridge sends an error and `bestmove 0000`
  as soon as the search is abandoned, so a client that counts answers never loses its place.
- **Who is "the waiting client" when a stopped search never ends?** It could be the one that sent
  `stop` or the next in line, so both are told. The first one's search fails. The second one's only
  fails if reconnecting does.

## Rules that must always hold
1. I never get a line from someone else's search, or from one of mine that I've abandoned.
2. The answer that I get is for the position that I set, whoever used the engine before me.
3. Each `go` of mine gets exactly one `bestmove`, in the order that I sent them.
4. If my search fails or is cut short, I'm told why, and I get no move that looks like an answer.
5. An engine that never finishes a stopped search gets no more work on that connection.
6. No other client can keep me from the engine forever, whether it's slow, greedy or gone.
