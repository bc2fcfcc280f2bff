<!doctype html>
<html lang="en">
<head>
  <meta charset="utf-8">
  <meta name="viewport" content="width=device-width, initial-scale=1">
  <title>Fossil Mold Planner</title>
  <meta name="description" content="Plan a rubber and plaster mold for a fossil, and see where each piece would catch.">
  %SCRIPTS%
  %STYLES%
</head>
<body></body>
</html>
