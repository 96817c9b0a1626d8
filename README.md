# tree_edit

A Stet package that compares two ordered trees by the Zhang-Shasha algorithm, under your own costs.
