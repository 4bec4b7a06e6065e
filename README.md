# panel
A Stet package that blends several predictors, and shifts weight toward those that have been right.
