# The Mill at Ashby

## 1 The site

The weir[^1] is older than the mill[^2] and its pond.[^3] Sections 4 and 2–3 describe
the works, which figures 2 and 1 show. Section ??2 has the accounts.

## 2 The wheel

![Figure 1: The wheel](wheel.png)

### 2.1 Repairs

The buckets were replaced twice (see note 2 and figure 1b).

## 3 The stones

## 4 The race

![Figure 2: The race](race.png)

It was relined with the repairs of section
2.1. The survey calls it `section 3`.

[^1]: Named in a deed of 1340.
[^3]: Dug in 1801.
[^2]: Rebuilt in 1790.
