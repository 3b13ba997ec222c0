# loudspec

A Stet package that holds loudness delivery specs as data, and judges measurements against them.
