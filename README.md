# branchcounts
Turns noisy instruction samples into block and branch counts that agree with each other.
