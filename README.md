# Robot Lane Painter

A full-screen terminal editor for the road map of a warehouse's robots.
