# parity_tags

A Stet package that folds an ownership tag into a memory word's check bits, so that a read can tell a stale handle from a flipped bit without the tag being stored anywhere.
