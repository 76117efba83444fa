<!doctype html>
<html lang="en" class="dark">
<head>
  <meta charset="utf-8">
  <meta name="viewport" content="width=device-width, initial-scale=1">
  <meta name="description" content="A logic puzzle in soap: pop walls until every bubble touches as many others as its number says.">
  <meta name="theme-color" content="#0a1022">
  <link rel="icon" href="/icon.svg">
  <title>Counting Bubble Neighbors</title>
  %SCRIPTS%
  %STYLES%
</head>
<body></body>
</html>
