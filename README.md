# Next Road to Plow
A UDP server that gives a snowplow its next run of road.
