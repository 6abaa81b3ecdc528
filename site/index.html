<!doctype html>
<html lang="en">
<head>
  <meta charset="utf-8">
  <meta name="viewport" content="width=device-width, initial-scale=1">
  <title>Church Book Indexing Flow</title>
  <meta name="description" content="Coordinate simulated volunteers as they index the birth and marriage books of a Swedish parish.">
  %SCRIPTS%
  %STYLES%
</head>
<body></body>
</html>
