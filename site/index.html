<!doctype html>
<html lang="en">
<head>
  <meta charset="utf-8">
  <meta name="viewport" content="width=device-width, initial-scale=1">
  <title>Pack the Contortionist</title>
  <meta name="description" content="See a folded pose from one side, rebuild it on a mannequin facing another way, and find out whether she fits her trunk.">
  <link rel="icon" href="/trunk.svg">
  %SCRIPTS%
  %STYLES%
</head>
<body></body>
</html>
