<!doctype html>
<html lang="en">
<head>
  <meta charset="utf-8">
  <meta name="viewport" content="width=device-width, initial-scale=1">
  <title>Footsteps on the Stairs</title>
  <meta name="description" content="Learn a household by its footsteps, as an old dog would, and thump your tail only for family.">
  <link rel="icon" href="./icon.svg">
  %SCRIPTS%
  %STYLES%
</head>
<body></body>
</html>
