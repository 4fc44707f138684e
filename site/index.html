<!doctype html>
<html lang="en">
<head>
  <meta charset="utf-8">
  <meta name="viewport" content="width=device-width, initial-scale=1">
  <meta name="description" content="Keep a roost of vampire bats, and build enough trust among them that one bad night leaves nobody out.">
  <meta name="theme-color" content="#14101f">
  <link rel="icon" href="/icon.svg">
  <title>Nine Bats Share Supper</title>
  %SCRIPTS%
  %STYLES%
</head>
<body></body>
</html>
