# Problem Solving Engine Bridge

A TCP proxy that lets chess problem composers share one UCI engine, without a late answer being
credited to the next position.
