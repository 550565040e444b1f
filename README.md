# Which Thread Snapped

A terminal puzzle about tying bobbins to a few alarm bells, so that the ringing tells you which thread snapped.
