<!doctype html>
<html lang="en">
<head>
  <meta charset="utf-8">
  <meta name="viewport" content="width=device-width, initial-scale=1">
  <title>Clauses That Apply to Us</title>
  <meta name="description" content="Narrows a long draft standard to the clauses that bind one product, and says why each does.">
  %SCRIPTS%
  %STYLES%
</head>
<body></body>
</html>
