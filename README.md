# paging

Tests any paged listing for skipped, repeated and misordered items, by planting ties, insertions and deletions right at its page boundaries.
