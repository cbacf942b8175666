<!doctype html>
<html lang="en">
<head>
  <meta charset="utf-8">
  <meta name="viewport" content="width=device-width, initial-scale=1">
  <title>Papers to Get Papers</title>
  <meta name="description" content="Finds the quickest order in which a new hire can get her documents, when each one requires others first.">
  %SCRIPTS%
  %STYLES%
</head>
<body></body>
</html>
